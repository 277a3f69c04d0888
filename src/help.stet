// Tells the operator what she can type.
import unicode
import ./commands { Command }

pub fn list_commands(commands: [Command]) -> Text {
  unicode.format_table(commands.map(command => [command.usage(), "{command.summary}"]), [])
}
