// The editor's board, which begins with the papers that need another reviewer now.
import icons { Icon }
import locale
import widgets/tabs
import ../../src/board { Row, Setback }
import ../../src/progress { Verdict }
import ./board_tables { ClosedTable, OpenTable }
import ./layout { Shell }
import ./parts { Meter }
import ./wording

type Shelf = open | closed

view BoardScreen(edit shelf: Shelf = :open) at "/board" in Shell {
  live current = await Server.board.open()
  live short = @current.rows.filter(row => row.verdict is :needs_reviewer)

  <title>"Board"</title>
  <main class="flow">
    <header>
      <hgroup><h1>"Board"</h1><p>{locale.date(@current.today, :full)}</p></hgroup>
      <a class="button primary" href="/board/new"><Icon name={icons.plus}/>"New manuscript"</a>
    </header>
    <dl class="stats">
      for verdict in Verdict.all {
        <div>
          <dt>
            <span class="status {wording.verdict_tone(verdict)}">
              {wording.verdict_label(verdict)}
            </span>
          </dt>
          <dd>"{@current.rows.count(row => row.verdict == verdict)}"</dd>
        </div>
      }
    </dl>
    if not @short.is_empty() {
      <section>
        <h2>"Needs another reviewer now"</h2>
        <ul class="shortfalls">
          for row in @short { <Shortfall row={row}/> }
        </ul>
      </section>
    }
    <section>
      <h2>"Manuscripts"</h2>
      <tabs.Tabs
        id="shelves"
        aria-label="Manuscripts"
        items={Shelf.all}
        selected={@shelf}
        on.select={@shelf = value}
      >
        view label(tab) {
          if tab is :open { "In review" } else { "Closed" }
        }
      </tabs.Tabs>
      <tabs.Panel id="shelves">
        match @shelf {
          :open => <OpenTable current={@current}/>
          :closed => <ClosedTable/>
        }
      </tabs.Panel>
    </section>
  </main>
}

view Shortfall(row: Row) {
  <li class="card danger-edge shortfall">
    <p class="eyebrow danger">"Find {wording.more_reviewers(row.vacancies)}"</p>
    <h3><a href="/manuscripts/{row.id}">{row.title}</a></h3>
    <p class="reasons">"{row.reference} · {reasons(row.setbacks)}"</p>
    <Meter needed={row.needed} received={row.received} promised={row.promised}/>
  </li>
}

fn reasons(setbacks: [Setback]) -> Text {
  if setbacks.is_empty() { return "Too few people have agreed." }
  sentences: List<Text> = setbacks.map(setback => match setback.standing {
    :quiet => "{setback.name} has gone quiet."
    :lapsed => "{setback.name}'s date has passed."
    else => "{setback.name} withdrew."
  })

  sentences.join(" ")
}
