test "a name can be in any script" {
  var roster = Roster()
  name = each("ann", "Zoë", "mary-jo_2", "अनिता", "李", "abcdefghijklmnopqrst")
  player = roster.add(name)
  expect roster.name(player) == name
}

test "a name is one short, visible word" {
  var roster = Roster()
  name = each("", "ann lee", "ann,", "a\u{200b}", "\u{3164}", "\u{301}", "abcdefghijklmnopqrstu")
  expect roster.add(name) fails :bad_name
}

test "a name is taken however it's typed" {
  var roster = Roster()
  _ = roster.add("Zoë")
  expect roster.add(each("Zoë", "ZOË", "zoe\u{308}")) fails :name_taken
}

test "look-alike letters from different scripts make different names" {
  var roster = Roster()
  for id, name in ["A", "\u{410}", "\u{391}"] { expect roster.add(name) == id }
}

test "Turkish case isn't known" {
  var roster = Roster()
  for id, name in ["Işık", "IŞIK"] { expect roster.add(name) == id }
}

test "there's room for 100 players" {
  var roster = Roster()
  for number in 0..100 { expect roster.add("p{number}") == number }
  expect roster.add("late") fails :room_full
}
