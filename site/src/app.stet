// A page that merges two teams' accounts of an outage into one timeline.
import widgets/toasts
import ./desk
import ./views/accounts { Accounts }
import ./views/chart { Chart }

view Page() {
  <main class="page">
    <h1>{desk.incident.title}</h1>
    <Chart/>
    <Accounts/>
    <toasts.ToastList/>
  </main>
}
