// Journals that tests begin from. The busy one is also for screenshots.
import server/scenarios { Checkpoint, TestClient, checkpoint, day, wait }
import ./check_ins
import ./helpers {
  add_paper, invited, invitee, march, newest_link, seen_by, signed_in, tick_review,
}
import ./manuscripts { Details }
import ./reviewers
import ./roles

// Moths needs one review, and Ann wrote it. Rae is down for March 25, and never chooses a password.
pub data Journal {
  editor: TestClient,
  ann: TestClient,
  moths: Text,
  rae_id: Text,
  first_link: Text,
  since: Checkpoint,
}

pub fn Journal.new() -> Journal {
  (editor, (ann, ann_id), since) = (signed_in("admin"), invited("ann"), checkpoint())
  (moths, rae_id) = (add_paper(editor, "Moths", 1, [ann_id]), invitee(editor, "rae"))
  editor.send(Server.reviewers.add(moths, rae_id, march(25)))
  Journal { editor, ann, moths, rae_id, first_link: newest_link("rae", "Moths", since), since }
}

// `moths` is the id of the paper that has the most going on.
pub data BusyJournal { editor: TestClient, author: TestClient, reviewer: TestClient, moths: Text }

// Has a paper in every state. It plays the first 20 days of March, and returns on the 21st.
pub fn busy_journal() -> BusyJournal {
  editor = Person("Helen Okafor", :editor).client
  (ann, bo) = (Person("Annika Sorensen"), Person("Bo Lindqvist"))
  (rae, sam, tom) = (Person("Raewyn Park"), Person("Samir Haddad"), Person("Tomas Rivera"))
  (uma, vic) = (Person("Uma Raghavan"), Person("Victor Chen"))

  moths = paper(editor, "2027-011", "Moth declines under white LED street lighting", 3, [ann, bo])
  tides = paper(editor, "2027-012", "Tidal timing of foraging in shore crabs", 2, [ann])
  ferns = paper(editor, "2027-013", "Fern spore banks a decade after wildfire", 2, [ann])
  owls = paper(editor, "2027-014", "Barn owl diets as a census of small mammals", 2, [bo])
  kelp = paper(editor, "2027-009", "Kelp recovery after urchin removal", 1, [bo])
  for (id, person, due) in [
    (moths, rae, 33), (moths, sam, 18), (moths, tom, 27), (moths, uma, 29), (moths, vic, 40),
    (tides, rae, 26), (tides, sam, 15), (tides, vic, 24), (ferns, uma, 12), (ferns, tom, 14),
    (owls, rae, 17), (owls, uma, 25),
  ] {
    editor.send(Server.reviewers.add(id, person.id, march(due)))
    promise(person, id, due)
  }

  wait(day * 11)
  for (id, person) in [(moths, sam), (ferns, uma), (ferns, tom)] {
    tick_review(editor, id, person.name)
  }

  promise(vic, moths, 40)
  uma.client.send(
    Server.check_ins.withdraw(seen_by(uma.client, owls), "Sorry, I'm on fieldwork until May.")
  )
  wait(day * 7)
  promise(rae, moths, 36, "Marking exams this week, so I need three more days.")
  promise(uma, moths, 29)
  wait(day * 2)

  bees = paper(editor, "2027-015", "Bumblebee nest density in hedgerows and field margins", 1, [bo])
  editor.send(Server.reviewers.add(bees, rae.id, march(49)))
  editor.send(Server.manuscripts.set_closed(kelp, true))
  promise(vic, tides, 24)
  BusyJournal { editor, author: ann.client, reviewer: rae.client, moths }
}

data Person { id: Text, name: Text, client: TestClient }

// Their login is their first name.
fn Person.new(name: Str, role: roles.Role = :member) -> Person {
  (client, id) = invited(name.cut(' ').0.lower_ascii(), role, name: name)
  Person { id, name, client }
}

fn paper(editor: TestClient, reference: Str, title: Str, needed: Int, authors: [Person]) -> Text {
  author_ids = authors.map(author => author.id)
  editor.send(Server.manuscripts.add(Details {
    reference,
    title,
    reviews_needed: needed,
    author_ids,
  }))
}

fn promise(reviewer: Person, id: Str, due: Int, note: Str = "") {
  reviewer.client.send(Server.check_ins.promise(seen_by(reviewer.client, id), march(due), note))
}
