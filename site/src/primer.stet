// Explains how the board decides.

pub view Primer() {
  <footer>
    <section>
      <h2>"Side by side, or not at all"</h2>
      <p>
        "Some days everybody clicks. So a challenger meets the favorite only on days when both ran,"
        " and its lift is how many more clicks it gets per view on those days. Each of them adds"
        " only the smaller of the two headlines' views to the sample."
      </p>
    </section>
    <section>
      <h2>"No winner before the sample"</h2>
      <p>
        "Until the sample has its planned views and days, the advice is to continue. Then the comparison"
        " ends, and later days don't change it. A challenger is worth keeping if its whole 95% range"
        " is above zero. About 1 in 40 that are no better will still get there by luck."
      </p>
    </section>
    <section>
      <h2>"New words, new trial"</h2>
      <p>
        "Clicks belong to the words that earned them. Change so much as a comma, and the new wording"
        " starts from nothing. If the old words have run, it starts the next day, since today's counts"
        " may hold their clicks."
      </p>
    </section>
  </footer>
}
