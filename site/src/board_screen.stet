// The first screen, which shows what runs on every line.
import ../../src/service
import ./layout { Shell }

view BoardScreen() at "/" in Shell {
  live network = await Server.service.current()

  <main class="flow">
    <h1>"What still runs"</h1>
    if @network.lines.is_empty() { <p class="empty">"No tram lines have been added yet."</p> }
    for line in @network.lines { <h2>"Line {line.number}"</h2> }
  </main>
}
