// What the commands print. A path or an anchor may have control characters, which aren't passed on.
import io
import printf

pub fn print(lines: [Text]) {
  io.write_stdout(lines.map(line => "{printf.replace_control_chars(line)}\n").join(""))
}
