// The page's layout.
import widgets/dialog { AlertDialog, ConfirmDialog, confirm }
import widgets/toasts { ToastList }
import widgets/tooltips { Tooltips }
import ./life/world { World }
import ./page/advice { advise }
import ./page/commands
import ./page/controls { Controls, ZoomButtons }
import ./page/double_clicks
import ./page/game
import ./page/help { Help }
import ./page/herd_book { HerdBook }
import ./page/herd_cards { HerdCards }
import ./page/hill { Hill }
import ./page/job_bar { FinalBill, JobBar }
import ./page/keeping
import ./page/ledger_book { LedgerBook }
import ./page/market_place { MarketPlace }
import ./page/saving
import ./page/settings

// Neither can be undone, so each needs a yes.
claim before World.give_up(_) { confirm returned true }
claim before saving.erase() { confirm returned true }

view Page() {
  live advice = advise(game.census, settings.outlook.chosen_herd, settings.switches.is_washing)

  <main class="light" on.keydown={commands.press(event)} on.pointerup={double_clicks.hear(event)}>
    // The canvas is only hidden, so that it still hears the end of a press that began on it.
    <div class="stage" hidden={game.market is not none}>
      <Hill/>
      if game.market is none { <header><JobBar/><Controls/><ZoomButtons/></header> }
    </div>
    if game.market is some(market) {
      <MarketPlace opened={market} key={game.arrivals}/>
    } else {
      <footer>
        <p class="advice" class.urgent={@advice.is_urgent}>{@advice.text}</p>
        <HerdCards/>
      </footer>
    }
    if keeping.is_stopped {
      <Stopped/>
    } else if settings.switches.dialog is some(opened) {
      match opened {
        :herd_book => <HerdBook on.close={settings.close_dialog()}/>
        :ledger => <LedgerBook book={game.career.ledger} on.close={settings.close_dialog()}/>
        :help => <Help on.close={settings.close_dialog()}/>
        :bill => <FinalBill
          job={game.census.job}
          book={game.career.ledger}
          on.close={settings.close_dialog()}
        />
      }
    }
    <ConfirmDialog/>
    <ToastList/>
    <Tooltips/>
  </main>
}

// Nothing closes it but loading the other tab's game.
view Stopped() {
  <AlertDialog aria-label="Stopped" class="stopped" on.close={}>
    <h2 tabindex="-1" autofocus>"The game has moved to another tab"</h2>
    <p>"That tab has saved or started over, so this one has stopped."</p>
    <button class="primary" on.click={keeping.load()}>"Load that game"</button>
  </AlertDialog>
}
