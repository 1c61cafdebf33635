// What a crew's score opens into.
import ../../src/standings
import ./cutaway { Cutaway }
import ./flaw_list { FlawList }
import ./layout { Shell }
import ./melt_table { MeltTable }
import ./score_card { ScoreCard }

view CrewScreen(id: Text) at "/crews/{id}" in Shell {
  live report = await Server.standings.crew_report(id)
  live total = @report.total

  <title>{@report.name}</title>
  <header>
    <hgroup>
      <h1>{@report.name}</h1>
      <p>{@report.member_names.join(", ")}</p>
    </hgroup>
    if @report.rank is some(rank) {
      <a class="button" href="/">"Rank {rank} in the standings"</a>
    }
    if @report.is_retired { <span class="badge">"Retired"</span> }
  </header>
  if @total.melt_count == 0 {
    <p class="empty">"The cutaway is drawn once this crew has weighed a casting."</p>
  } else {
    <div class="spread">
      <Cutaway
        metal={@total.metal}
        caption="The bronze from {@total.melt_count.with_noun("melt", "melts")}, in one crucible."
      />
      <div class="stack">
        <ScoreCard metal={@total.metal} is_provisional={@total.is_provisional}/>
      </div>
    </div>
  }
  <section>
    <h2>"Melts"</h2>
    <MeltTable rows={@report.melts} is_one_crew={true}/>
  </section>
  <section>
    <h2>"What to sprue against next time"</h2>
    <FlawList counts={@report.flaws}/>
  </section>
}
