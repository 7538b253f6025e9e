import icons { Icon }
import widgets/tooltips
import ./views/workbench { Workbench }

view Page() {
  <div class="app">
    <header class="top">
      <h1><Icon name={icons.list_tree}/>"Domain Names and Handoffs"</h1>
    </header>
    <main><Workbench/></main>
    <tooltips.Tooltips/>
  </div>
}
