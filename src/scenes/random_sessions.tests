// Compares the server with the plain one.
import random
import server/scenarios { close, power_loss, start }
import ../main { with_server }
import ../plain_server { Action, Slip, Strip }
import ./helpers { send }

with scenarios

// With so few zones, addresses and places, the clients keep getting in each other's way.
fn random_action(edit rng: random.Rng) -> Action {
  number = rng.below(4)
  zone = "z{number}"
  address = "a{rng.below(8)}"
  left = rng.below(12)
  match rng.below(53) {
    0 => :begin
    1..=5 => :draw(zone, Strip { left, right: left + 1 + rng.below(4) })
    6..=7 => :drop(zone)
    8..=13 => :preview
    14..=15 => :page
    16 => :commit
    17..=20 => :commit_previewed
    21..=22 => :abort
    23..=27 => :register(address, left)
    28 => :unregister(address)
    29 => :address(address)
    30 => :shape(zone)
    31..=32 => :slip(zone, Slip.all[rng.below(Slip.all.size)])
    33..=34 => :overlook
    35..=36 => :draft_shape(zone)
    37..=40 => :cut(zone, "z{rng.below(4)}", left)
    41..=44 => :merge(zone, "z{(number + 1 + rng.below(3)) % 4}")
    45..=46 => :bend(left, left - 1 + rng.below(3))
    47 => :unknown(if rng.below(2) == 0 { "PREVEIW" } else { "DORP {zone}" })
    48..=49 => :overlook_one(zone)
    50..=51 => :overlook_one("-")
    else => :status
  }
}

test "clients that take turns get a plain server's replies, through disconnections and power cuts" {
  set_time_limit(120s)

  seed = each(0..3)
  with_server(() => {
    var rng = random.new(u64(seed)), model = plain_server.Server(), refusals = Set<Text>()
    for step in 0..6_000 {
      client = "client-{step / 400}-{rng.below(3)}"  // They connect again after each power cut.
      is_idle = not model.sessions.has(client)
      action = if is_idle and rng.below(2) == 0 { Action.begin } else { random_action(edit rng) }
      reply = send(client, action.line())
      expect model.run(client, action).has(reply)
      if reply.words().list() is ["ERR", reason, ..] { refusals.add(reason) }
      if is_idle and action is :unknown(_) { close(client) }  // The server has hung up.

      if step % 400 == 399 {
        power_loss()
        start([])
        model.sessions.clear()
      } else if step % 70 == 0 {
        close(client)
        model.sessions.swap_remove(client)
      }
    }

    expect refusals.keys().sorted().join(" ")
      == "apart conflict crossing exists hole in_session incomplete missing no_preview no_session "
        + "overlap path short stale syntax unknown"
  })
}
