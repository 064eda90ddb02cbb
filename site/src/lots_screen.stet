// Every lot on the highway.
import ../../src/highway
import ./layout { NoLots, Shell }

view LotsScreen() at "/" in Shell {
  live lots = await Server.highway.lots()

  <title>"Lots"</title>
  <h1>"Lots"</h1>
  if @lots.is_empty() {
    <NoLots/>
  }
  <ol class="list">
    for lot in @lots { <li><div>{lot.name} <small>{lot.note}</small></div></li> }
  </ol>
}
