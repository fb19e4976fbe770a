// What a visitor sees: what the app is for, beside the form for signing in.
import icons { Icon }
import ./sign_in { SignInForm }

pub view Welcome() {
  <main class="welcome">
    <div>
      <h1>"Are the reviews coming?"</h1>
      <p class="lead">"An honest date, from reviewers who have recently said so."</p>
      <ul>
        <li>
          <Icon name={icons.pen_line}/>
          <span><b>"Reviewers"</b>" confirm a date, move it or withdraw, in a moment."</span>
        </li>
        <li>
          <Icon name={icons.layout_list}/>
          <span><b>"Editors"</b>" see which papers need another reviewer now."</span>
        </li>
        <li>
          <Icon name={icons.file_text}/>
          <span><b>"Authors"</b>" see when the reviews should be in, and no names."</span>
        </li>
      </ul>
    </div>
    <SignInForm/>
  </main>
}
