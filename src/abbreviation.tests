import ./refusal { Refusal }

const names: List<Text> = ["port-range", "port", "protocol", "zone"]

expect find("z", names) == 3
expect find("pr", names) == 2
expect find("port", names) == 1
expect find("port-", names) == 0
expect find("por", names) is none
expect find("zones", names) is none
expect find("Z", names) is none
expect find("", ["only"]) is none
expect find("a", []) is none

expect expand("po", names, "name") fails Refusal { message: "`po` is ambiguous: port-range, port" }
expect expand("x", names, "name") fails Refusal { message: "there's no name `x` here" }
