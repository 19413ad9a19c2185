// The Recovery Promise Register: the page's frame.
import icons { Icon }
import widgets/tooltips
import ./screens/board { Board }

view Page() {
  <div class="shell">
    <header>
      <a class="brand" href="?"><Icon name={icons.heart_pulse}/>"Recovery Promise Register"</a>
    </header>
    <main class="flow"><Board/></main>
    <tooltips.Tooltips/>
  </div>
}
