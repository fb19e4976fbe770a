// The first screen sends each person on to their own work.
import router
import ../../src/account
import ./layout { Shell }

view HomeScreen() at "/" in Shell {
  live sections = await Server.account.sections()

  task go_to_work {
    restart on @sections

    if @sections.is_editor {
      router.replace("/board")
    } else if @sections.has_reviews {
      router.replace("/reviews")
    } else if @sections.has_papers {
      router.replace("/papers")
    }
  }

  <main class="flow narrow">
    <h1>"Welcome"</h1>
    <p class="empty">
      "There's nothing for you here yet. When an editor lists you as an author or a reviewer, the manuscript will appear."
    </p>
  </main>
}
