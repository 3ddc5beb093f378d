// Each letter is one voter, who is for (y), against (n), or hasn't voted (-).
fn stage_after(letters: Str) -> Stage {
  var votes: Map<Text, Bool> = Map.of_pairs([("a former member", true)]), voters = List<Text>()
  for at, letter in letters.bytes {
    voters.push("{at}")
    if letter != '-' { votes["{at}"] = letter == 'y' }
  }

  tally(votes, voters)
}

test stage_after {
  ""     => :defeated
  "-"    => :open
  "y"    => :carried
  "y-"   => :open
  "yn"   => :defeated
  "yn-"  => :open
  "yy-"  => :carried
  "ynn"  => :defeated
  "yy--" => :open
}
