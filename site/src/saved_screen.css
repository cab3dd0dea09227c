.saved-lists { display: grid; grid-template-columns: repeat(auto-fill, minmax(18rem, 1fr)); gap: 1rem }
article { display: flex; flex-direction: column; overflow-wrap: anywhere }
h2, p { margin: 0 }
footer { margin-top: auto }
