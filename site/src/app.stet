// Finds the cheapest speed and hours for a pool's pump.
import icons { Icon }
import widgets/toasts
import ./answer { Suggestion }
import ./day_card { DayCard }
import ./explorer { Explorer }
import ./pool
import ./sheet { Mistakes, Sheet }
import ./speed_table { SpeedTable }
import ./too_weak { TooWeak }

view Page() {
  <div class="page">
    <header class="masthead">
      <span class="emblem"><Icon name={icons.droplets}/></span>
      <hgroup>
        <h1>"Pool Pump Speed"</h1>
        <p>
          "A pump at half speed uses about a sixth of the power. Find out how slow yours can go."
        </p>
      </hgroup>
    </header>
    <main>
      <div class="verdict">
        if pool.report is some(report) {
          if report.advice.best is some(best) {
            <Suggestion
              survey={report.survey}
              best={best}
              habit={report.habit}
              if_variable={report.if_variable}
            />
          } else {
            <TooWeak survey={report.survey}/>
          }
        } else {
          <Mistakes/>
        }
      </div>
      <Sheet/>
      <div class="details">
        <DayCard/>
        if pool.report is some(report) {
          <Explorer report={report}/>
          <SpeedTable report={report}/>
        }
      </div>
    </main>
    <toasts.ToastList/>
  </div>
}
