// What a visitor sees: the idea in one picture, and the form to sign in.
import icons { Icon }
import ../../share/reefer { Range }
import ../../share/wording
import ./gauges { Span }
import ./sign_in { SignInForm }

table Example | goods: Str | range: Range {
  tulips      | "Tulips"   | Range { low: -1, high: 4 }
  juice       | "Juice"    | Range { low: 0, high: 10 }
  yogurt      | "Yogurt"   | Range { low: 2, high: 8 }
}

const scale = Range { low: -3, high: 12 }
const shared = Range { low: 2, high: 4 }

pub view Welcome() {
  <main class="welcome">
    <div class="stack">
      <p class="kicker"><Icon name={icons.snowflake}/>"Spare space on refrigerated trailers"</p>
      <h1>"Cold enough for everyone"</h1>
      <p class="muted">
        "Offer a part load at your price. It's only accepted while one temperature still suits everything on board, and other shippers never see your goods or what you pay."
      </p>
      <figure class="example">
        for example in Example.all {
          <span>{example.goods}</span>
          <div class="track" aria-hidden="true">
            <Span range={shared} scale={scale} class="band"/>
            <Span range={example.range} scale={scale} class="bar chilled"/>
          </div>
        }
        <figcaption>"These three can ride together at {wording.range(shared)}."</figcaption>
      </figure>
    </div>
    <SignInForm/>
  </main>
}
