// Finds the cheapest speed and hours for a pool's pump.
import icons { Icon }
import widgets/dialog
import widgets/toasts
import ./answer { Suggestion }
import ./day_card { DayCard }
import ./explorer { Explorer }
import ./method { Method }
import ./pool
import ./sheet { Mistakes, Sheet }
import ./speed_table { SpeedTable }
import ./too_weak { TooWeak }

view Page() {
  <div class="page">
    if pool.has_lost_figures {
      <p class="alert danger lost" role="alert">
        "Your saved figures couldn't be read, so these are the example's."
      </p>
    }
    <Masthead/>
    <main>
      <div class="verdict"><Verdict/></div>
      <Sheet/>
      <div class="details">
        <DayCard/>
        if pool.charted is some(report) {
          <div class="details" inert={pool.report is none}>
            <Explorer report={report}/>
            <SpeedTable report={report}/>
          </div>
        }
        <Method/>
      </div>
    </main>
    <dialog.ConfirmDialog/>
    <toasts.ToastList/>
  </div>
}

view Masthead() {
  <header class="masthead">
    <span class="emblem"><Icon name={icons.droplets}/></span>
    <hgroup>
      <h1>"Pool Pump Speed"</h1>
      <p>
        "At half speed, a pump draws about a sixth of the power. Find out how slow yours can go."
      </p>
    </hgroup>
    <div class="row">
      if pool.is_example {
        <span class="example">"This is an example. Type your own figures over it."</span>
      } else {
        <button class="ghost" on.click={start_over()}>
          <Icon name={icons.rotate_ccw}/>"Back to the example"
        </button>
      }
      <button on.click={Window.print()}><Icon name={icons.printer}/>"Print"</button>
    </div>
  </header>
}

view Verdict() {
  if pool.report is some(report) {
    match report.advice.verdict {
      :suggest(best) => <Suggestion report={report} best={best}/>
      :too_weak(shortfall) => <TooWeak survey={report.survey} shortfall={shortfall}/>
    }
  } else {
    <Mistakes/>
  }
}

action start_over() {
  skip if running

  if await dialog.confirm(
    "Go back to the example?",
    detail: "Your own figures will be erased.",
    accept: "Erase them",
    is_destructive: true,
  ) {
    pool.start_over()
  }
}
