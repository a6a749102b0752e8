// Saves more than the built server's memory could hold. Releases are kept for good, so a server
// that held them all in memory would one day refuse every change.
import exec
import ./support/service { name, object, setting_ink, try_release }

const small_memory: List<exec.Variable> = [exec.Variable { name: "STET_MEMORY", value: "128M" }]

fn shade(number: Int) -> Text { "#{number.hex(6)}" }

// 20 themes, which inherit 500 colors from the first.
fn inherited_family() -> Text {
  colors = object(500, color => "\"{shade(color)}\"")
  themes =
    object(20, i => if i == 0 { "\{\"colors\":{colors}}" } else { "\{\"parent\":\"{name(0)}\"}" })

  "\{\"themes\":{themes}}"
}

fn main() {
  server = service.start(small_memory)
  api = service.designer()
  _ = try_release(api, inherited_family(), 201)
  for number in 2..=100 { _ = try_release(api, setting_ink(shade(number)), 201) }
  _ = exec.stop(server, :kill, 0s)
}
