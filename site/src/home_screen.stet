// The first screen, which shows whatever phase the latest reshuffle is in.
import icons { Icon }
import ../../src/account { Me }
import ../../src/desks { ListedDesk }
import ../../src/rankings
import ../../src/reshuffles
import ../../src/results
import ./how_it_works { HowItWorks }
import ./layout { Shell }
import ./open_header { OpenHeader }
import ./progress { Progress }
import ./ranking_board { RankingBoard }
import ./results_view { ResultsView }
import ./schedule_dialogs { OpenButton }
import ./wrap_up_button { WrapUpButton }

view HomeScreen() at "/" in Shell {
  live me = await Server.account.me()
  live all_desks = await Server.desks.list()
  live latest = await Server.reshuffles.latest()
  live my_ranking = await Server.rankings.mine()
  live closed = await Server.results.latest()

  if @closed is some(closed) {
    progress = Progress.of(closed, @me.id)
    <ResultsView key={closed.id} results={closed} progress={progress}>
      if @me.is_manager {
        if progress.is_moving {
          <WrapUpButton results={closed} progress={progress}/>
        } else {
          <OpenButton desks={@all_desks}/>
        }
      }
    </ResultsView>
  } else if @latest is some(reshuffle) and reshuffle.phase is :open {
    <OpenHeader reshuffle={reshuffle} is_manager={@me.is_manager}/>
    <RankingBoard me={@me} reshuffle={reshuffle} desks={@all_desks} saved={@my_ranking}/>
    <HowItWorks/>
  } else {
    if @latest is some(canceled) {
      <p class="alert">"“{canceled.schedule.title}” was canceled, and nobody moved."</p>
    }
    <NothingOpen me={@me} desks={@all_desks}/>
    <HowItWorks/>
  }
}

view NothingOpen(me: Me, desks: List<ListedDesk>) {
  live seated = desks.count(it => it.owner is not none)

  <div class="notice">
    <Icon name={icons.armchair}/>
    <h1>"No reshuffle is open"</h1>
    if desks.first_where(it => it.owner?.id == me.id) is some(own) {
      <p>"You sit at {own.details.name}, in {own.details.area}."</p>
    }
    if me.is_manager and @seated < 2 {
      <p>"First list the desks and who sits at each. Leave one empty, to be the spare."</p>
      <a class="button primary" href="/office">"Set up the office"</a>
    } else if me.is_manager {
      <OpenButton desks={desks}/>
    } else {
      <p>
        "When your facilities manager opens one, you can rank the desks that you'd rather have."
      </p>
    }
  </div>
}
