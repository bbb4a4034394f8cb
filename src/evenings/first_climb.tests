// The example in README.md. Change the two together.
import server/scenarios
import ../screens { panel_words }
import ./evening { Evening, on_new_machine }

with scenarios

test "the first climb goes as README.md shows" {
  on_new_machine(() => {
    run = Evening.start("--grade easy --seed 1")
    preview = panel_words(run.press("v"))
    expect preview.count("100 → 98") == 2
    expect preview.ends_with("Left foot to ▴ chip 1/3 SAFE Press Enter to commit.")
    run.press("\r")
    top = panel_words(run.climb("n f j v n j v f n j vv n f v n j f"))
    expect top.contains(
      "TOPPED OUT! ONSIGHT You took 18 moves, and the route setter took 22. New best!"
    )
    run.quit()
  })
}
