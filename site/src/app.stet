// The page's layout.
import widgets/tooltips { Tooltips }
import ./page/herd_cards { HerdCards }
import ./page/hill { Hill }

view Page() {
  <main class="light">
    <div class="stage"><Hill/></div>
    <footer><HerdCards/></footer>
    <Tooltips/>
  </main>
}
