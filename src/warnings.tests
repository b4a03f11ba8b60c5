import ./reading { Reading }
import ./recognition { find_details }
import ./samples {
  Part, brigade_text, kinglake, message_of, pieces_for, vocabulary_of, warnings_for, wattle_flat,
}
import ./tokens { tokenize }

test "a warning names the local word that could be heard instead" {
  (message, warning) = each(
    ("go to Bell Rd now", "Bell Rd could be heard as Dell Road (road)"),
    ("GO TO MILL LANE", "MILL LANE could be heard as Mills Lane (road)"),
    ("Currawong is blocked", "Currawong could be heard as Kurrajong Avenue (road)"),
    ("use Beauchamp Road", "Beauchamp Road could be heard as Beecham Track (road)"),
    ("Pumper 5, go ahead", "Pumper 5 could be heard as Pumper 9 (call sign)"),
    ("Tanker 1 2 crew hurt", "Tanker 1 2 could be heard as Wattle Flat Tanker 12 (call sign)"),
    ("Tanker 1 to base", "Tanker 1 to could be heard as Wattle Flat Tanker 12 (call sign)"),
    ("we need a firm answer", "a firm could be heard as Affirm (standard word)"),
    ("about fifteen sheep", "fifteen could be heard as Fifty (standard word)"),
    ("ask for Rodger", "Rodger could be heard as Roger (standard word)"),
  )
  expect warnings_for(message) == [warning]
}

test "an unlisted name is compared with the list, and the likeliest word comes first" {
  expect warnings_for("go to Del Lane")
    == ["Del Lane could be heard as Dell Road (road) or Bell Road (road)"]
}

test "ordinary messages draw no warnings" {
  message = each(
    "",
    "Raise the redflag.",
    "Firecom, this is Wattle Flat Tanker 1. All is well, and we will tell the owner. Over.",
    "Tanker Two, go to Old Coach Rd, grid 123 456. Two spot fires are contained.",
    "Wind is north west at 40 km/h. Keep the crew on the eastern flank until the dozer arrives.",
    "Take 15 litres of fuel and 50 metres of hose to Stringybark Creek Road.",
  )
  expect warnings_for(message).is_empty()
}

test "a word is only risky if this brigade has one like it" {
  expect warnings_for("go to Bell Road", "[roads]\nBell Road\nHill Road").is_empty()
  expect warnings_for("go to Bell Road", "").is_empty()
  expect warnings_for("Bell Road", "[roads]\nBell Road\nBell St")
    == ["Bell Road could be heard as Bell St (road)"]
}

test "saying niner makes 5 and 9 safe" {
  expect warnings_for(each("Pumper 5", "Pumper 9"), brigade_text + "[alphabet]\n9 = niner")
    .is_empty()
}

test "the same word in two lists isn't a rival to itself" {
  expect warnings_for("call Control", "[call signs]\nControl\n[standard words]\ncontrol").is_empty()
}

// Each line has names that Australians say alike.
const names_said_alike: Str = embed "names_said_alike.txt"

test "roads that are said alike warn of each other, however they're spelled" {
  var missed = List<Text>()
  for line in names_said_alike.lines() {
    names = line.words().list()
    list = "[roads]\n" + names.map(name => "{name} Road").join("\n")
    for typed in names {
      warnings = warnings_for("go to {typed} Road", list).join("")
      for other in names.filter(name => name != typed) {
        if not warnings.contains("{other} Road (road)") { missed.push("{typed}/{other}") }
      }
    }
  }

  expect missed.join(" ") == ""
}

test "among many real names, only the ones that are nearly alike warn of each other" {
  names = names_said_alike.lines().filter_map(line => line.words().first())
  local = vocabulary_of("[roads]\n" + names.map(name => "{name} Road").join("\n"))
  var pairs = List<Text>()
  for name in names {
    found = tokenize("{name} Road")
    for warning in find_warnings(found, find_details(found, local.brigade.words), local) {
      for rival in warning.heard_as {
        if name < rival.tokens[0].text { pairs.push("{name}/{rival.tokens[0].text}") }
      }
    }
  }

  expect pairs == [
    "Stuart/Stuarts", "Shaw/Shaws", "Moores/Shaws", "Pearce/Piers", "Pearces/Pearson", "Sean/Shaws",
    "Sean/Shaw", "Kerr/Kerrs", "Howes/Hughes", "Howes/Lowes", "Howes/Rose", "Lowes/Rose",
    "Knights/Whites", "Knights/Wrights", "Holmes/Howes", "Reid/Reids", "Neil/Peel",
    "Whites/Wrights", "Kane/Payne", "Kane/Main", "Main/Payne", "Main/Maize", "Tait/Waite",
    "Boar/Shaw", "Course/Shaws", "Course/Moores", "Course/Horse", "Course/Dawes", "Flower/Flowers",
    "Hall/Halls", "Hall/Horse", "Halls/Horse", "Halls/Pauls", "Horse/Shaws", "Horse/Hughes",
    "Horse/Howes", "Horse/Moores", "Rose/Rowe", "Sale/Vale", "Dawes/Shaws", "Dawes/Moores",
    "Dawes/Horse",
  ]
}

type FewParts = List<Part> where it.size <= 4

test "a risky name draws its warning, whatever is around it" (before: FewParts, after: FewParts) {
  (name, rival) = each(("Mill Lane", "Mills Lane (road)"), ("Pumper 9", "Pumper 5 (call sign)"))
  warnings = warnings_for("{message_of(before)} {name} {message_of(after)}")
  expect warnings.any(warning => warning.contains(name) and warning.contains(rival))
}

expect warnings_for("grid twelve fifteen") == ["fifteen could be heard as Fifty (standard word)"]

test "a call sign that looks like a map reference still draws its warning" {
  expect warnings_for("Zone 5, go ahead", "[call signs]\nZone 5\nZone 9")
    == ["Zone 5 could be heard as Zone 9 (call sign)"]
  expect warnings_for("Tanker five 55H 0345678 5812345", "[call signs]\nTanker 5\nTanker 9").size
    == 1
}

test "a number is compared as the reader will say it" {
  tankers = "[call signs]\nBox Hill Tanker 15\nBox Hill Tanker 50"
  expect warnings_for("Tanker fifteen, go", tankers)
    == ["Tanker fifteen could be heard as Box Hill Tanker 50 (call sign)"]
  expect warnings_for("Tanker 15, go", tankers) == []

  streets = "[roads]\n4th Street\n7th Street\nForth Street"
  expect warnings_for("go to 4th Street", streets)
    == ["4th Street could be heard as Forth Street (road)"]
}

test "a name under [said as] is compared as it's said, even with 's after it" {
  expect warnings_for("use Beauchamp's Road").join("").contains("Beecham Track")
}

const teens = ["thirteen", "fourteen", "fifteen", "sixteen", "seventeen", "eighteen", "nineteen"]
const tens = ["thirty", "forty", "fifty", "sixty", "seventy", "eighty", "ninety"]

test "each teen in a name warns of its ten, and the other way round, but never of itself" {
  at = each(0..teens.size)
  (heading, name) =
    each(("call signs", "Tanker *"), ("call signs", "Helitak 3*"), ("roads", "* Mile Road"))
  (teen, ten) = (name.replace("*", "{13 + at}"), name.replace("*", "{30 + 10 * at}"))
  for (word, same, rival) in [(teens[at], teen, ten), (tens[at], ten, teen)] {
    typed = name.replace("3", "three ").replace("*", word)
    warnings = warnings_for("see {typed}", "[{heading}]\n{teen}\n{ten}").join("")
    expect warnings.contains("{rival} (") and not warnings.contains("{same} (")
  }
}

const ordinals = [
  ("1st", "First"),
  ("2nd", "Second"),
  ("3rd", "Third"),
  ("4th", "Fourth"),
  ("5th", "Fifth"),
  ("6th", "Sixth"),
  ("7th", "Seventh"),
  ("8th", "Eighth"),
  ("9th", "Ninth"),
  ("10th", "Tenth"),
  ("11th", "Eleventh"),
  ("12th", "Twelfth"),
  ("13th", "Thirteenth"),
  ("15th", "Fifteenth"),
  ("20th", "Twentieth"),
  ("30th", "Thirtieth"),
  ("50th", "Fiftieth"),
  ("21st", "Twentyfirst"),
]

test "an ordinal draws the same warnings in figures as in words" {
  in_figures = "[roads]\n" + ordinals.map(each => "{each.0} Street").join("\n")
  for (figures, word) in ordinals {
    expect warnings_for("{figures} Street", in_figures)
        .map(each => each.replace("{figures} Street c", "c"))
      == warnings_for("{word} Street", in_figures).map(each => each.replace("{word} Street c", "c"))
  }

  expect warnings_for("15th Street", in_figures).join("").contains("50th")
}

test "how a name is said carries over to each of its endings" {
  (ending, rival) = each(("", "Chumly"), ("s", "Chumlys"), ("'s", "Chumlys"))
  list = "[roads]\n{rival} Road\n[said as]\nCholmondeley = chumly"
  expect warnings_for("Cholmondeley{ending} Road", list).size == 1
}

test "listing every word again changes no warning, however it's written the second time" (
  parts: FewParts,
) {
  names = brigade_text.cut_text("[alphabet]").0
  message = "{message_of(parts)}, Bell Rd, Pumper 5, Rodger, Del Lane, Firecon"
  warnings = warnings_for(message)
  for again in [Text(names), names.upper_ascii(), names.replace(" Road", " Rd")] {
    expect warnings_for(message, "{brigade_text}\n{again}") == warnings
  }
}

test "a road and a call sign with the same name are both named" {
  expect warnings_for("Bell", "[roads]\nDell\n[call signs]\nDell")
    == ["Bell could be heard as Dell (road) or Dell (call sign)"]
}

test "a name with any kind of o warns of the names that are said like it, and they of it" {
  mark = each("ø", "Ø", "ǿ", "ö", "Ó")
  var missed = List<Text>()
  for line in names_said_alike.lines() {
    names = line.lower_ascii().words().map(name => Text(name))
    for name in names.filter(name => name.has('o')) {
      for other in names.filter(other => other != name) {
        (first, second) = ("{name.replace("o", mark)} Road", "{other} Road")
        list = "[roads]\n{first}\n{second}"
        if warnings_for(first, list) != ["{first} could be heard as {second} (road)"]
            or warnings_for(second, list) != ["{second} could be heard as {first} (road)"] {
          missed.push("{first}/{second}")
        }
      }
    }
  }

  expect missed.join(", ") == ""
}

test "a name with 's after it is still that name" {
  expect warnings_for("use Firecom's channel") == []
  expect warnings_for("at Mill Lane's end") == ["Mill Lane's could be heard as Mills Lane (road)"]
  expect pieces_for("go and get wattle flat control's own map now")
    .contains("wattle flat control's")
}

test "putting 's after any listed name changes no pause, detail or warning" {
  local = Vocabulary.of(wattle_flat())
  for word in local.brigade.words {
    if word.kind is :standard_word or word.tokens.last()?.is_digits() == true { continue }
    for name in [word.name, word.name.lower_ascii(), word.name.replace(" Road", " Rd")] {
      for count in 1..=6 {
        lead = "see ".repeat(count)
        plain = Reading.of("{lead}{name} own map now", local, [])
        for ending in ["'s", "’s", "'S"] {
          owning = Reading.of("{lead}{name}{ending} own map now", local, [])
          expect (name, owning.details, owning.risks) == (name, plain.details, plain.risks)
          expect owning.pieces.map(piece => piece.span) == plain.pieces.map(piece => piece.span)
        }
      }
    }
  }
}

test "a name with 's is a different name if the list has it with an s" {
  expect warnings_for("call Wood's", "[call signs]\nWood\nWoods")
    == ["Wood's could be heard as Wood (call sign)"]
  expect warnings_for("go to Bell's Road") != warnings_for("go to Bell Road")
}

expect warnings_for("Bell Road", kinglake) == ["Bell Road could be heard as Dell Road (road)"]

expect warnings_for("Sørensen Road", kinglake)
  == ["Sørensen Road could be heard as Sorenson Road (road)"]
