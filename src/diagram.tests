import ./geology { plumbing_for }

test "the pipes can be read back from the picture" (seed: Int, player_count: PlayerCount) {
  plumbing = plumbing_for(seed, player_count)
  lines = draw(plumbing, player_count).lines().map(line => copy line)
  expect lines.all(line => line.size < 80)

  var seen = List<Pipe>()
  for line in lines.filter(line => line.contains("== ")) {
    left = line.find('o') else panic("a pipe has ends")
    right = line.find_last('o') else panic("a pipe has ends")
    percent = line[left..].words().get(1)?.trim_suffix("%").to_int() else panic("it has a label")
    seen.push(Pipe {
      left: Chamber.all[left / 13],
      right: Chamber.all[right / 13],
      drain: 10 * percent,
    })
  }

  expect seen == plumbing.pipes
}
