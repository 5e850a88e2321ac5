// What a visitor sees at any address, until they sign in.
import ../../share/stops { Stop }
import ./layout { app_name }
import ./route { Route }
import ./sign_in { SignInForm }

const example = [
  Stop { name: "Teacher", since: 2011, until: 2017 },
  Stop { name: "Trainer", since: 2017, until: 2020 },
  Stop { name: "UX researcher", since: 2020, until: 2023 },
  Stop { name: "Product manager", since: 2023, until: none },
]

pub view Welcome() {
  <main>
    <div class="pitch">
      <h1>{app_name}</h1>
      <p>
        "Thinking of a change of career? Someone in the association has already made it. See the steps that they took, and ask them how it went."
      </p>
    </div>
    <div class="card example"><Route stops={example}/></div>
    <div class="entrance"><SignInForm/></div>
  </main>
}
