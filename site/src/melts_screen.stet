// The foundry's book of melts, where a furnace lead records a new one.
import icons { Icon }
import ../../src/ledger
import ./furnace_forms { NewMeltForm }
import ./layout { Shell }
import ./melt_table { MeltTable }

view MeltsScreen() at "/melts" in Shell {
  live book = await Server.ledger.book()
  var is_recording = false

  <title>"Melts"</title>
  <header>
    <hgroup>
      <h1>"Melts"</h1>
      <p>"Open a melt to weigh its castings, inspect them, or see where the metal went."</p>
    </hgroup>
    if @book.may_record {
      <button class="primary" on.click={@is_recording = true}>
        <Icon name={icons.plus}/>"Record a melt"
      </button>
    }
  </header>
  <MeltTable rows={@book.melts}/>
  if @is_recording { <NewMeltForm on.close={@is_recording = false}/> }
}
