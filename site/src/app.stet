import ./views/setup_screen { SetupScreen }
import ./views/top_bar { TopBar }

view Page() {
  <div class="page dark">
    <TopBar/>
    <SetupScreen/>
  </div>
}
