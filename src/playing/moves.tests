// Previewing a move, making it, and rewinding it.
import random
import system { FakeDisk, FakeEnv }
import extra/tui { Frame, Run }
import ../ascent
import ../fixtures { short_route }
import ../keyboard { backspace, down, esc, page_up, up }
import ../motion
import ../pose { Pose }
import ../screens { Picture, attempt_row, shown_grips }
import ../setter { Grade, set_route }
import ./player { Player }

with Env = FakeEnv.new(), Fs, Disk, FileInfo, FileControl = FakeDisk.new()

const choosing_keys: List<Text> = ["f", "j", "v", "n", "r", "h", up, down, page_up, "x"]

fn without_style(screen: Str) -> Text {
  var rest = copy screen
  for style in ascent.Style.all { rest = rest.replace(", {style.title}", ",") }
  rest
}

// The style is the last thing on its row.
fn runs_without_style(frame: Frame) -> List<List<Run>> {
  var rows = frame.runs()
  edit row = rows[attempt_row]
  row.truncate(
    row.find_where(run => ascent.Style.all.any(style => style.title == run.text))
      else panic("the panel always shows a style")
  )
  rows
}

test "the screen's preview is honest, and rewinding brings the same screen back" {
  set_time_limit(120s)
  var player = Player.on(set_route(5, each(Grade.hard, Grade.extreme))), rng = random.new(1)
  var seen = Set<Text>()
  for move in copy player.app.game().route.line {
    (before, moves_made) = (player.press(""), player.app.game().past.size)
    for _ in 0..10 {
      preview = player.press(rng.choice(["f", "ff", "j", "jj", "v", "vv", "n", "nn", "r"]) else "")
      word = ["SAFE", "DEAD END", "FALL"].first_where(each => preview.contains(each)) else continue
      seen.add(word)
      after = player.press("\r")
      expect not preview.contains("…") and not after.contains("…")
      expect after.contains("YOU FELL") == (word == "FALL")
      if word == "FALL" {
        expect after.count("!") == 2
          and after.contains("Your ")
          and after.contains("Press u to rewind.")
        player.press("u")
      } else {
        grip = player.app.game().climber.grip
        expect shown_grips(preview) == [grip.left, grip.right]
      }
    }

    rewound = player.press("u".repeat(player.app.game().past.size - moves_made) + esc)
    expect without_style(rewound) == without_style(before)
    player.play(move)
  }

  expect seen.size == 3
}

// The model is a stack, with the screen as it was after each move that hasn't been taken back.
test "whatever is typed, cancelling and rewinding bring back the screen, colors and all" (
  seed: Int,
) {
  set_time_limit(120s)
  var rng = random.new(seed)
  var player = Player.on(if seed % 2 == 0 { set_route(seed, :easy) } else { short_route() })
  player.press("")
  var seen: List<List<List<Run>>> = [runs_without_style(player.frame())]
  for _ in 0..40 {
    var keys = ""
    for _ in 0..rng.below(4) { keys.add(choosing_keys[rng.below(choosing_keys.size)]) }
    preview = player.press(keys)
    word = ["SAFE", "DEAD END", "FALL"].first_where(each => preview.contains(each))
    key = [esc, "u", backspace, "\r", " ", "\r", " ", "\r", " "][rng.below(9)]
    screen = player.press(key)
    if key is "\r" | " " and word is not none {
      expect screen.contains("YOU FELL") == (word == "FALL")
      seen.push(runs_without_style(player.frame()))
    } else if (key == "u" or key == backspace) and seen.size > 1 {
      _ = seen.pop()
    }

    player.press(esc)
    expect runs_without_style(player.frame()) == seen.last()
    stance = player.app.game().climber.stance
    if not screen.contains("YOU FELL") {
      Picture.new(player.frame()).expect_figure(Pose.of(stance))
    }

    expect screen.contains("TOPPED OUT")
      == (stance.holds.left_hand.kind is :top and stance.holds.right_hand.kind is :top)
  }
}

test "a move is played out from the old stance to the new, and a rewind plays it back" {
  var player = Player.on(set_route(1, :easy))
  player.press("h")
  for key in ["\r", "u"] {
    from = player.app.game().climber.stance
    player.session.send_keys(key)
    for step in 0..=pose.steps {
      picture = Picture.new(player.frame())
      expect player.app.game().climber.stance != from
      picture.expect_figure(pose.between(from, player.app.game().climber.stance, step))
      player.session.advance(motion.tick)
    }
  }
}

test "a win can be rewound, one hand at a time" {
  var player = Player.on(short_route())
  (start, one_hand) = (player.press(""), player.press("f\r"))
  expect not one_hand.contains("TOPPED OUT") and player.press("j\r").contains("TOPPED OUT")
  expect player.press("u") == one_hand.replace("ONSIGHT", "DOGGED")
  expect player.press("u") == start.replace("ONSIGHT", "DOGGED")
}
