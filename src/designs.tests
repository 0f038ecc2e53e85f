import keys
import sim
import server/scenarios
import server/test_db
import ./database
import ./main
import ./workshop { Book, hire, owner, post_design, saved, server_keys, with_server }

with scenarios, Keys, keys.KeyChecks = server_keys()

test "each design keeps its own stages, in order" {
  with_server(() => {
    painted = workshop.add_design("Albarrada").path
    _ = workshop.add_design("Terracotta", [:pressing, :first_firing])

    rui = hire("Rui", :foreman)
    expect rui.get(painted).text_at("stages.3.stage") == "second_firing"
    expect rui.get("/designs").json_at("items.1.stages")
      == `[{"stage":"pressing","allowance_percent":5.00,"weight":1.00},{"stage":"first_firing","allowance_percent":5.00,"weight":1.00}]`
    expect rui.get("/designs/3").status() == 404
  })
}

test "a design needs a name of its own and a route that goes forward" {
  with_server(() => {
    pressing = `{"stage":"pressing","allowance_percent":2}`
    painting = `{"stage":"painting","allowance_percent":2}`
    too_lax = `{"stage":"pressing","allowance_percent":100.01}`
    for (route, status) in [
      ("", 400),
      ("{painting},{pressing}", 400),
      ("{pressing},{pressing}", 400),
      ("{too_lax}", 400),
      ("{pressing},{painting}", 201),
      ("{pressing}", 409),
    ] {
      expect owner().post("/designs", "\{\"name\":\"A\",\"stages\":[{route}]\}").status() == status
    }
  })
}

test "only an owner adds a design or changes an allowance" {
  with_server(() => {
    (design, ines) =
      (workshop.add_design("Terracotta", [:pressing]).path, hire("Inês", :bookkeeper))
    body = `{"allowance_percent":2.5}`
    expect ines.post("/designs", "").status() == 403
    expect ines.put("{design}/stages/pressing", body).status() == 403
    expect owner().put("{design}/stages/painting", body).status() == 404
    expect owner().put("{design}/stages/pressing", body).json_at("stages.0.allowance_percent")
      == "2.50"
  })
}

test "only an owner sets a weight, with the allowance or without it" {
  with_server(() => {
    new = `{"name":"Ornate","stages":[{"stage":"painting","allowance_percent":2,"weight":3}]}`
    expect owner().post("/designs", new).json_at("stages.0.weight") == "3.00"

    path = "/designs/1/stages/painting"
    expect hire("Inês", :bookkeeper).put(path, `{"weight":2}`).status() == 403
    for (body, allowance, weight) in [
      (`{"allowance_percent":4}`, "4.00", "3.00"),
      (`{"weight":0.01}`, "4.00", "0.01"),
      (`{"allowance_percent":0,"weight":1000}`, "0.00", "1000.00"),
    ] {
      changed = owner().put(path, body)
      expect changed.json_at("stages.0.allowance_percent") == allowance
      expect changed.json_at("stages.0.weight") == weight
    }

    for weight in ["0", "-1", "1000.01", "1.005", "null"] {
      expect owner().put(path, `{"weight":X}`.replace("X", weight)).text_at("field") == "weight"
      expect owner().post("/designs", new.replace("3", weight)).status() == 400
    }

    expect owner().put(path, `{}`).status() == 400
    expect owner().put(path, `{"allowance_percent":null,"weight":2}`).status() == 400
  })
}

// ## Names

test "a name that only looks like another design's is taken, and a blank one is refused" {
  with_server(() => {
    _ = saved(post_design("Padrão Azul"))
    for name in ["PADRÃO AZUL", " Padrão Azul ", "Padrão  Azul", "Padra\u{303}o Azul"] {
      refused = post_design(name)
      expect refused.status() == 409 and refused.text_at("code") == "name_taken"
    }

    for name in ["Padrao Azul", "Padrão Azul 2", "PadrãoAzul", " Padra\u{303}o  VERDE "] {
      expect owner().get("/designs/{saved(post_design(name))}").text_at("name") == name
    }

    for name in ["", " ", " \t", "\u{a0}\u{3000}"] { expect post_design(name).status() == 400 }
  })
}

test "capitals go by Unicode's rules, and a name's length is as it's typed" {
  with_server(() => {
    _ = saved(post_design("Straße"))
    expect post_design("STRASSE").text_at("code") == "name_taken"
    _ = saved(post_design("a".repeat(100)))
    expect post_design("b".repeat(100) + " ").status() == 400
  })
}

test "older designs stay and work, even if their names clash or are blank" {
  older: Sql = """
    insert into design (name) values ('Padrão'), ('padrão'), (' ');
    insert into design_stage select id, 'painting', 0 from design
    """

  test_db.run(main.main, database.Migrations.steps, inserts: [older], () => {
    for at, name in ["Padrão", "padrão", " "] {
      expect owner().get("/designs").text_at("items.{at}.name") == name
      book = Book { path: "/designs/{at + 1}", client: owner() }
      book.make("2026-01-05", :painting, 100)
      book.weigh(:painting, 2)
    }

    expect workshop.close("2026-01").int_at("designs.size") == 3
    expect post_design("PADRÃO").text_at("code") == "name_taken"
    _ = saved(post_design("Sol"))
  })
}

// Each row has the ways to type one letter.
const letters: List<List<Text>> = [
  ["a", "A"],
  ["ã", "Ã", "a\u{303}", "A\u{303}"],
  ["ç", "Ç", "c\u{327}", "C\u{327}"],
  ["ậ", "Ậ", "â\u{323}", "a\u{323}\u{302}", "A\u{302}\u{323}"],
  ["σ", "ς", "Σ"],
]

const gaps: List<Text> = [" ", "  ", "\t", " \n", "\u{a0}", "\u{2003} "]

type Letter = Size where it < letters.size
type Word = List<Letter> where 1 <= it.size <= 3
type Words = List<Word> where it.size <= 3

fn typed_any_way(words: Words) -> Text {
  var name: Text = sim.one_of(gaps + [""])
  for at, word in words {
    for letter in word { name.add(sim.one_of(letters[letter])) }
    name.add(sim.one_of(if at + 1 < words.size { gaps } else { gaps + [""] }))
  }

  name
}

test "a name is added just when it has words, and no design has the same ones" (names: [Words; 6]) {
  with_server(() => {
    var taken = Set<Words>()
    for words in names {
      for _ in 0..3 {
        name = typed_any_way(words)
        reply = post_design(name, [:painting])
        if words.is_empty() {
          expect reply.status() == 400
        } else if taken.add(words) {
          expect reply.status() == 201 and reply.text_at("name") == name
        } else {
          expect reply.status() == 409 and reply.text_at("code") == "name_taken"
        }
      }
    }
  })
}
