// The page's layout.
import ./page/hill { Hill }

view Page() {
  <main><Hill/></main>
}
