// Saying a phrase again adds nothing.
import server/scenarios
import ../main { triaged, with_tool }

test "a repeat raises the priority only by making a new phrase" with scenarios {
  with_tool(() => {
    expect triaged("down server") == "normal normal unchanged"
    expect triaged("down down server") == "high normal repeats (high to normal)"
    expect triaged("down server down") == "high high unchanged"
  })
}
