ol {
  display: grid;
  grid-template-columns: repeat(auto-fill, minmax(min(12rem, 40%), 1fr));
  gap: 0.75rem;
  margin: 0;
  padding: 0;
  list-style: none;
}
li { margin: 0 }

button {
  display: grid;
  grid-template-columns: 100%;
  gap: 0.15rem;
  width: 100%;
  height: 100%;
  padding: 0 0 0.5rem;
  overflow: hidden;
  border: 1px solid var(--border);
  border-radius: 0.6rem;
  text-align: center;
}
button:hover, button[aria-current="true"] { border-color: var(--primary); box-shadow: 0 0 0 1px var(--primary) }
strong { margin-top: 0.3rem; font-family: var(--font-heading) }
small { display: flex; flex-wrap: wrap; gap: 0 0.5rem; align-items: center; justify-content: center }

.thumbnail {
  width: 100%;
  height: 6rem;
  fill: light-dark(#9aa7a8, #8f8aa5);
  background: linear-gradient(var(--sky), var(--horizon));
  border-bottom: 5px solid light-dark(#728f4e, #39523c);
}
.thumbnail.built { fill: #c99a52 }
