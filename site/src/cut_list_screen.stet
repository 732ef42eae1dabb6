// The farmer's list of sections, and the ways that each can be cut.
import ../../src/cut_list
import ./layout { Shell }

view CutListScreen() at "/cut-list" in Shell {
  live sections = await Server.cut_list.sections()

  <title>"Cut list"</title>
  <h1>"Cut list"</h1>
  if @sections.is_empty() { <p class="empty">"Your cut list is empty"</p> }
  <ul class="list">
    for listed in @sections { <li>{listed.section.name}</li> }
  </ul>
}
