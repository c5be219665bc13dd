const releases: List<Text> = ["a", "b", "c"]

fn history_of(log: Str) -> History { History.of(parse(log).names, releases) }

test "going back is a rollback, and going forward again isn't" {
  history = history_of("b\na\nb\na\na\nc\nb")
  expect history.deployments.map(each => each.release) == [1, 0, 1, 0, 0, 2, 1]
  expect history.deployments.map(each => each.kind)
    == [:new, :new, :rollback, :redeploy, :redeploy, :new, :rollback]
  expect history.live() == 1 and history.last_deployment(0) == 5
}

test "a deleted release keeps its place in the order" {
  history = history_of("# since May\r\nold\n\n a \r\nbad\nold\na\n")
  expect history.deployments.map(each => (each.number, each.kind)) == [(2, :new), (5, :redeploy)]
  expect history.missing == ["old", "bad"]
  expect history.last_deployment(1) is none
  expect history_of("a\nbad\na").deployments[1].kind == :rollback
}

expect parse("a\n # b \r\nc#\n").comments == Set.of<Text>([" # b ", "# b"])
