const releases: List<Text> = ["a", "b", "c"]

fn parse(log: [u8], retained: [Text]) -> History { History.of(logged_names(log), retained) }

test "going back is a rollback, and going forward again isn't" {
  history = parse("b\na\nb\na\na\nc\nb", releases)
  expect history.deployments.map(each => each.release) == [1, 0, 1, 0, 0, 2, 1]
  expect history.deployments.map(each => each.kind)
    == [:new, :new, :rollback, :redeploy, :redeploy, :new, :rollback]
  expect history.live() == 1 and history.last_deployment(0) == 5
}

test "a deleted release keeps its place in the order" {
  history = parse("# since May\r\nold\n\n a \r\nbad\nold\na\n", releases)
  expect history.deployments.map(each => (each.number, each.kind)) == [(2, :new), (5, :redeploy)]
  expect history.missing == ["old", "bad"]
  expect history.last_deployment(1) is none
  expect parse("a\nbad\na", releases).deployments[1].kind == :rollback
}

expect parse("# nothing yet\n", releases) fails LogError.empty
expect parse("a\nd\n", releases) fails LogError.live_release_missing("d")
expect comments("a\n # b \r\nc#\n") == Set.of<Text>([" # b ", "# b"])

test "any bytes are read or refused" (log: List<u8>) {
  whole = concat([log, "\nc"])
  if logged_names(log).any(name => name.has('/')) {
    expect parse(whole, releases) fails LogError.slash_in_name(_)
  } else {
    expect parse(whole, releases).live() == 2
  }
}
