// The slip that comes with a tin, and says what might be inside.
import ../rules/stock { Stock }
import ../session
import ./labels { advice }
import ./parts { Component }

pub view PartsList() {
  <section class="paper light slip" aria-label="What might be inside">
    <header><h2>"What might be inside"</h2><strong>{how_many(session.stock)}</strong></header>
    <ul>
      for index, part in session.stock.parts key index {
        <li>
          <svg viewBox="-40 -14 80 28" aria-hidden="true">
            <path d="M-40 0H40"/><Component part={part}/>
          </svg>
          {part.label()}
        </li>
      }
    </ul>
    <p>
      if session.stock.has_tag { <strong>"Parts may meet at a hidden solder tag. "</strong> }
      {advice(session.tin)}
    </p>
  </section>
}

fn how_many(stock: Stock) -> Text {
  if stock.count < stock.parts.size { return "Exactly {stock.count} of these" }
  if stock.count == 2 { "Both of these" } else { "All {stock.count} of these" }
}
