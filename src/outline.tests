import ./printed { mistake_in }

test "fields belong to the entry above them" {
  expect read("recipe: smelt\n  from: ore, coal\n\tMakes: mod:ingot\n  from: flux") == [
    Entry {
      heading: :recipe,
      name: "smelt",
      line: 1,
      mentions: [
        Mention { field: :from, name: "ore", line: 2 },
        Mention { field: :from, name: "coal", line: 2 },
        Mention { field: :makes, name: "mod:ingot", line: 3 },
        Mention { field: :from, name: "flux", line: 4 },
      ],
    },
  ]
}

test "materials that are gathered together share their fields" {
  mentions: List<Mention> = [Mention { field: :tools, name: "pick", line: 3 }]
  expect read("gather: log\ngather: tin, copper\n  tools: pick") == [
    Entry { heading: :gather, name: "log", line: 1 },
    Entry { heading: :gather, name: "tin", line: 2, mentions },
    Entry { heading: :gather, name: "copper", line: 2, mentions },
  ]
}

test "comments, blank lines, extra spaces and Windows line ends mean nothing" {
  expect read("\u{feff}# top\r\n\r\n  # indented\r\nquest :  Chest \t #2  # why\r\n")
    == [Entry { heading: :quest, name: "Chest #2", line: 4 }]
  expect read("").is_empty()
}

test "a # on its own starts a comment, whatever spaces are around it" {
  comment = each(" # ", " #", "\t# why, not", " #\twhy", "\u{a0}#\u{a0}why")
  expect read("gather: C# #2{comment}") == [Entry { heading: :gather, name: "C# #2", line: 1 }]
}

test "a line that can't be understood is refused, with its number" {
  expect mistake_in("\ngather log") == `2: expected a word and a colon, as in "gather: log"`
  expect mistake_in("  from: log") == "1: this line is indented, but there's no entry above it"
  expect mistake_in("gather:") == "1: a name is missing after a colon or beside a comma"
  expect mistake_in("gather: a,,b") == "1: a name is missing after a colon or beside a comma"
  expect mistake_in("quest: Hot, Hot") == "1: a quest's name can't have a comma in it"
  expect mistake_in("recipe: a\nmakes: b")
    == `2: "makes" can't start an entry. Indent it, or use one of: stage, group, gather, recipe, quest, common`
  expect mistake_in("gather: a\n  makes: b")
    == `2: a gather entry has no field "makes". It can have: tools, requires, after`
  expect mistake_in("common: a\n  tools: b") == "2: a common entry has no fields"
  expect mistake_in("\n\ngather: \u{1b}[2J") == "3: this line has a control character in it"
  expect mistake_in("# old Mac\rgather: log") == "1: this line has a control character in it"
  expect mistake_in(['\n', 0xff]) == "2: this line isn't UTF-8 text"
}
