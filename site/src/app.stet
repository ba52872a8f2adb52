// The page's layout.
import widgets/tooltips { Tooltips }
import ./page/controls { Controls }
import ./page/game
import ./page/herd_cards { HerdCards }
import ./page/hill { Hill }
import ./page/job_bar { FinalBill, JobBar }

view Page() {
  <main class="light">
    <div class="stage">
      <Hill/>
      <header><JobBar/><Controls/></header>
    </div>
    <footer><HerdCards/></footer>
    if game.is_bill_open {
      <FinalBill job={game.census.job} on.close={game.close_bill()}/>
    }
    <Tooltips/>
  </main>
}
