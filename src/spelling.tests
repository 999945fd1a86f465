import calls { Edit }
import tasks
import unicode
import server/scenarios { start, wait }
import ./account
import ./main { play }
import ./people { Details }
import ./question { Wording }
import ./questions
import ./support/setup { added, edit_person, final_votes, outing, signed_in, voter }

with scenarios

fn is_taken_by(name: Str, refusal: Str) -> Bool {
  refusal.starts_with("{name} is already on the list.")
}

test "a name that's spaced or typed another way is refused, as a new person or a new name" {
  (listed, again) = each(
    ("J. R. Smith", "J.R. Smith"),
    ("Mac Donald", "MacDonald"),
    ("Ann-Marie", "Ann - Marie"),
    ("Işık", "IŞIK"),
    ("O'Neil", "O\u{2bb}Neil"),
    ("Edith", "EDITH"),

    // A name that's pasted from a spreadsheet or a web page can have any of these in it.
    ("Edith Park", "edith  park "),
    ("Edith Park", "Edith\tPark"),
    ("Edith Park", "Edith\u{a0}Park"),
    ("Edith Park", "Edith \u{200b}Park"),
    ("Edith Park", "E\u{ad}dith Park"),
  )
  play(() => {
    (id, gwen) = (added(listed), added("Gwen"))
    expect added(again) fails e and is_taken_by(listed, e.message)
    expect edit_person(gwen, _ => voter(again)) fails e and is_taken_by(listed, e.message)
    expect added("J. R. Smyth") succeeds
    expect edit_person(id, _ => voter(again)) succeeds
  })
}

test "two names, or two choices, are the same whichever apostrophe or hyphen they're typed with" {
  marks: List<Text> = each(
    ["'", "’", "‘", "‛", "ʼ", "ʻ", "ʽ", "ʹ", "′", "`", "´", "ꞌ", "＇"],
    ["-", "‐", "‑", "‒", "–", "—", "―", "−", "﹣", "－"],
  )
  play(() => {
    (secretary, frank) = (signed_in("secretary"), added("Frank"))
    for i, first in marks {
      name = "Ann{first}Marie {i}"
      _ = added(name)
      for second in marks {
        again = "ann{second}marie {i}"
        renaming = Server.people.update(frank, Edit.of(voter("Frank"), voter(again)))
        asking = Server.questions.add(Wording { ..outing(), choices: [name, again] })
        expect secretary.send(Server.people.add(voter(again))) fails e
          and is_taken_by(name, e.message)
        expect secretary.send(renaming) fails e and is_taken_by(name, e.message)
        expect secretary.send(asking) fails e and e.message == "Two of the choices are the same."
      }
    }

    // A name can be retyped with another mark, and one with no mark is someone else's.
    retyped = voter("Fran{marks[1]}k")
    _ = secretary.send(Server.people.update(frank, Edit.of(voter("Frank"), retyped)))
    _ = secretary.send(Server.people.update(frank, Edit.of(retyped, voter("Fran{marks[0]}k"))))
    _ = added("Frank")
  })
}

test "of three spacings of a name that are added at once, one is taken" {
  play(() => {
    secretary = signed_in("secretary")
    spellings: List<Text> = ["J. R. Smith", "J.R. Smith", "J.R.Smith"]
    statuses = simulate(only: [], () => tasks.map(spellings, name => {
      secretary.post_call(Server.people.add(voter(name))).status()
    }))

    expect statuses.sorted() == [200, 400, 400]
  })
}

test "a question's choices have to differ" {
  play(() => {
    wording = Wording {
      ..outing(),
      choices: ["Yes please", "No", each("yes please ", "Yes\u{a0}please")],
    }

    expect signed_in("secretary").send(Server.questions.add(wording)) fails e
      and e.message == "Two of the choices are the same."
  })
}

test "two choices have to differ by more than a space" {
  play(() => {
    secretary = signed_in("secretary")
    times = Wording { ..outing(), choices: ["10am", "10 am"] }
    distances = Wording { ..outing(), choices: ["1.5 miles", "15 miles"] }
    id = secretary.send(Server.questions.add(distances))
    expect secretary.send(Server.questions.add(times)) fails e
      and e.message == "Two of the choices are the same."
    expect secretary.send(Server.questions.reword(id, Edit.of(distances, times))) fails e
      and e.message == "Two of the choices are the same."
  })
}

test "a secretary who is added by the server's settings isn't given someone else's name" {
  play(() => {
    _ = added("Secretary2")
    start(["ADMIN_EMAIL=sue@example.com"])
    expect signed_in("sue").send(Server.account.me()).name == "Secretary 3"
  })
}

test "a name is the same in capitals and in small letters, whatever letter is in it" {
  var told_apart = List<Char>()
  for code in 0..0x20000 {
    letter = Char.of(code) else continue
    if not unicode.is_upper(letter) and not unicode.is_lower(letter) { continue }
    name = "a{letter}b"
    spellings = [unicode.upper(name), unicode.lower(name), unicode.lower_simple(name)]
    if spellings.any(other => comparison_key(other) != comparison_key(name)) {
      told_apart.push(letter)
    }
  }

  expect told_apart == []
}

test "other letters, accents, digits and punctuation still make two names" {
  names = [
    "Ann Lee", "Anne Lee", "Ánn Lee", "Ann Lee 2", "Ann-Lee", "Ann. Lee", "Ann'Lee", "Lee Ann",
  ]
  expect Set.of(names.map(name => comparison_key(name))).size == names.size
}

// ## A club that already has such a pair

// What a release that let spacing tell names apart saved, in a scene. It has "J. R. Smith" and then
// "J.R. Smith", and an open question with "10am" and "10 am", on which Edith chose the second.
const two_smiths = embed "two_smiths/"

fn play_with_two_smiths(scene: fn()) {
  play(files: two_smiths, () => {
    wait(48h)  // Every scene numbers its requests alike, and the server remembers them for a day.
    scene()
  })
}

fn id_of(name: Str) -> Text {
  everyone = signed_in("secretary").send(Server.people.list())
  everyone.first_where(it => it.details.name == name)?.id else panic("they're on the list")
}

test "a club that has such a pair starts, keeps its votes, and can edit either person" {
  name = each("J. R. Smith", "J.R. Smith")
  play_with_two_smiths(() => {
    id = id_of(name)
    expect edit_person(id, _ => Details { ..voter(name), has_vote: false }) succeeds
    expect edit_person(id, _ => voter("John Smith")) succeeds
    expect final_votes(signed_in("secretary").send(Server.questions.list())[0].id) == [0, 1]
  })
}

test "neither of such a pair is given a third spacing of that name" {
  (name, other) = each(("J. R. Smith", "J.R. Smith"), ("J.R. Smith", "J. R. Smith"))
  respaced = each("J.R.Smith", "{name} ", other)
  play_with_two_smiths(() => {
    expect edit_person(id_of(name), _ => voter(respaced)) fails e and is_taken_by(other, e.message)
  })
}
