// The editor's board.
import ../../src/manuscripts
import ./layout { Shell }

view BoardScreen() at "/board" in Shell {
  live papers = await Server.manuscripts.list()

  <main class="flow">
    <header>
      <h1>"Board"</h1><a class="button primary" href="/board/new">"New manuscript"</a>
    </header>
    <ul class="list">
      for paper in @papers { <li>"{paper.title} needs {paper.reviews_needed}"</li> }
    </ul>
  </main>
}
