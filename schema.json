[
  {"name": "system", "type": "section", "help": "The machine itself", "children": [
    {"name": "hostname", "type": "text", "help": "What it calls itself"},
    {"name": "name-server", "type": "address", "help": "Where it looks names up"},
    {"name": "ssh", "type": "section", "help": "Remote access", "children": [
      {"name": "port", "type": "integer", "min": 1, "max": 65535, "help": "The port to listen on"},
      {"name": "interface", "type": "reference", "to": ["interface"], "help": "Where to listen"}
    ]}
  ]},
  {"name": "interface", "type": "list", "help": "Network interfaces", "children": [
    {"name": "address", "type": "address", "help": "Its own address"},
    {"name": "description", "type": "text", "help": "What it's for"},
    {"name": "mtu", "type": "integer", "min": 68, "max": 9000, "help": "Its largest packet"},
    {"name": "state", "type": "choice", "of": ["up", "down"], "help": "Whether it's in use"},
    {"name": "filter", "type": "reference", "to": ["firewall", "filter"], "help": "What it lets in"}
  ]},
  {"name": "route", "type": "list", "help": "Static routes", "children": [
    {"name": "destination", "type": "network", "required": true, "help": "Where it leads"},
    {"name": "gateway", "type": "address", "help": "The next hop"},
    {"name": "interface", "type": "reference", "to": ["interface"], "required": true, "help": "The way out"}
  ]},
  {"name": "firewall", "type": "section", "help": "Packet filtering", "children": [
    {"name": "filter", "type": "list", "help": "Named sets of rules", "children": [
      {"name": "rule", "type": "list", "help": "The filter's rules", "children": [
        {"name": "action", "type": "choice", "of": ["accept", "deny", "drop"], "required": true, "help": "What to do"},
        {"name": "source", "type": "network", "help": "Whose packets it matches"},
        {"name": "port", "type": "integer", "min": 1, "max": 65535, "help": "Which port it matches"}
      ]}
    ]}
  ]}
]
