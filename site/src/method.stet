// What the figures rest on, for an owner who wants to know how far to trust them.
import ./pool

pub view Method() {
  <footer class="method">
    <div>
      <h2>"Flow"</h2>
      <p>
        "Your points are joined by straight lines, and scaled to each speed by the affinity laws. "
        "The pipes are taken to be smooth PVC, with handbook losses for the fittings."
      </p>
    </div>
    <div>
      <h2>"Cost"</h2>
      <p>
        "The hours are set for a dirty filter. The power is estimated from the motor's plate, midway between clean and dirty. "
        if pool.entries.tariff is :periods {
          "A month is 30 days, of which five sevenths are weekdays and two sevenths are Valle all day. "
          "The pump runs the same way all week, and holidays aren't counted."
        } else {
          "A month is 30 days at the same prices."
        }
      </p>
    </div>
    <div>
      <h2>"Before you rely on it"</h2>
      <p>
        "Try the new speed, and check that the skimmers draw and the equipment stays on. "
        "What you enter is kept in this browser, and isn't sent anywhere."
      </p>
    </div>
  </footer>
}
