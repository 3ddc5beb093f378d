// Each letter is one member, who is for (y), against (n), hasn't voted (-), or was for and may no
// longer vote (x).
fn stage_after(letters: Str) -> Stage {
  var votes: Map<Text, Bool> = Map.of_pairs([("a former member", true)]), voters = List<Text>()
  for at, letter in letters.bytes {
    if letter != 'x' { voters.push("{at}") }
    if letter != '-' { votes["{at}"] = letter != 'n' }
  }

  tally(votes, voters, letters.size)
}

test stage_after {
  ""     => :defeated
  "-"    => :open
  "y"    => :carried
  "y-"   => :open
  "yn"   => :defeated
  "yn-"  => :open
  "yy-"  => :carried
  "ynn"  => :defeated
  "yy--" => :open
  "yx"   => :defeated
  "y-x"  => :open
  "ynx"  => :defeated
  "yyx"  => :carried
  "yy-x" => :open
  "yyxx" => :defeated
}
