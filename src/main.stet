// routerd --port N [--data DIR]
//
// A router's configuration server. README.md lists the commands.
import cli
import net
import system
import ./startup

data Options is cli.Cli {
  port: net.Port,   // where to listen, on this machine
  data: cli.File?,  // the folder that holds the configuration (data by default)
}

fn main() {
  system.private_file_modes()  // so that this machine's other users can't read what it saves
  options = cli.read<Options>("routerd")
  folder: Path = options.data?.path() else "data"
  startup.open_and_serve(folder, options.port)
}
