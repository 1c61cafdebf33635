// What a crew's score opens into.
import ../../src/standings
import ./crews_screen { Members }
import ./cutaway { Cutaway }
import ./flaw_list { FlawList }
import ./layout { Shell }
import ./melt_table { MeltTable }
import ./score_card { ScoreCard }

view CrewScreen(id: Text) at "/crews/{id}" in Shell {
  live report = await Server.standings.crew_report(id)
  live total = @report.total

  <title>{@report.name}</title>
  <header>
    <hgroup>
      <h1>{@report.name}</h1>
      if @report.rank is some(rank) { <p>"Rank {rank} in the standings"</p> }
      if @report.is_retired { <p>"Retired from the standings"</p> }
    </hgroup>
  </header>
  <div class="spread">
    if @total.melt_count > 0 {
      <Cutaway
        metal={@total.metal}
        caption="The bronze from {@total.melt_count.with_noun("melt", "melts")}, in one crucible."
      />
    } else {
      <p class="empty">"The cutaway is drawn once this crew has weighed a casting."</p>
    }
    <div class="stack">
      if @total.melt_count > 0 {
        <ScoreCard metal={@total.metal} is_provisional={@total.is_provisional}/>
      }
      <article class="card stack">
        <h2>"The crew"</h2><Members names={@report.member_names}/>
      </article>
    </div>
  </div>
  <section>
    <h2>"Melts"</h2>
    <MeltTable rows={@report.melts} is_one_crew={true}/>
  </section>
  <section>
    <h2>"What to sprue against next time"</h2>
    <FlawList counts={@report.flaws}/>
  </section>
}
