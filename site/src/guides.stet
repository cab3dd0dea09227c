// What the first screen shows while it has no result.

pub view HowItWorks() {
  <Guide heading="Your result will appear here">
    <li>
      <b>"Tick every course you've taken."</b>
      " Some count only together, such as a lecture and its lab."
    </li>
    <li>
      <b>"Each course is spent once."</b>
      " If two rulings need it, the one that's higher in the book gets it."
    </li>
    <li>
      <b>"See what's within reach."</b>
      " We list what's left unused, and where one more course would help."
    </li>
  </Guide>
}

pub view OpeningTheBook() {
  <Guide heading="The book is empty. Here's how to begin it.">
    <li>
      <b><a href="/catalog">"Fill the catalog."</a></b>
      " Add your departments and some colleges, and paste in their courses."
    </li>
    <li>
      <b><a href="/people">"Invite the advisers."</a></b>
      " Each proposes rulings for their own department."
    </li>
    <li>
      <b><a href="/rulings">"Approve their rulings."</a></b>
      " Visitors' results use each one from then on."
    </li>
  </Guide>
}

view Guide(heading: Str, children: view()) {
  <div class="guide"><h2>{heading}</h2><ol>children()</ol></div>
}
