// Which problems a negation denies.
import server/scenarios
import ../main { triaged, with_tool }

test "a problem that's given as the cause keeps its priority" with scenarios {
  with_tool(() => {
    expect triaged("Nobody can get in due to the outage", 80) == "critical critical unchanged"
    expect triaged("We have no internet due to an outage") == "high high unchanged"
    expect triaged("No phones OWING TO the outage") == "high high unchanged"
    expect triaged("We haven't fixed the mess caused by the ransomware", 2)
      == "critical critical unchanged"
    expect triaged("Nobody can print during the outage") == "high high unchanged"
    expect triaged("We have no internet due\nto an outage") == "high high unchanged"
    expect triaged("Not urgent due to the outage") == "high high unchanged"
  })
}

test "a cause that's denied doesn't score" with scenarios {
  with_tool(() => {
    expect triaged("It is not due to an outage") == "high low negation (high to low)"
    expect triaged("It wasn't caused by a virus") == "normal low negation (normal to low)"
    expect triaged("We were not hit by the outage") == "high low negation (high to low)"
    expect triaged("No calls during the night with no outage") == "high low negation (high to low)"
  })
}

test "\"no reply\" denies nothing" with scenarios {
  with_tool(() => {
    expect triaged("The no-reply mail server is down") == "high high unchanged"
    expect triaged("No reply about the outage") == "high high unchanged"
    expect triaged("No reply and no outage") == "high low negation (high to low)"
  })
}

test "\"shouldn't\" negates, and \"won't\" doesn't" with scenarios {
  with_tool(() => {
    expect triaged("It shouldn't be urgent") == "normal low negation (normal to low)"
    expect triaged("It SHOULDNT be urgent") == "normal low negation (normal to low)"
    expect triaged("It shouldn’t be urgent but the server is down") == "high high unchanged"
    expect triaged("It won't start with this virus") == "normal normal unchanged"
  })
}
