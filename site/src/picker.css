ol {
  display: grid;
  grid-template-columns: repeat(auto-fill, minmax(min(12rem, 40%), 1fr));
  gap: 0.75rem;
  margin: 0;
  padding: 0;
  list-style: none;
}
ol:focus { outline: none }
li { position: relative; margin: 0 }
h3 { margin: 1.25rem 0 0.5rem; font: 700 1.3rem var(--font-heading) }
p { margin: 0 }
.office { margin-bottom: 0.75rem }

.tile {
  display: grid;
  grid-template-columns: 100%;
  align-content: start;
  gap: 0.15rem;
  width: 100%;
  height: 100%;
  padding: 0 0 0.5rem;
  overflow: hidden;
  border: 1px solid var(--border);
  border-radius: 0.6rem;
  text-align: center;
}
.tile:hover, .tile[aria-current="true"] { border-color: var(--primary); box-shadow: 0 0 0 1px var(--primary) }
strong { margin: 0.3rem 0.4rem 0; font-family: var(--font-heading); white-space: pre-wrap; overflow-wrap: anywhere }
small { display: flex; flex-wrap: wrap; gap: 0 0.5rem; align-items: center; justify-content: center }

.corner { position: absolute; inset: 0.3rem 0.3rem auto auto; display: flex; gap: 0.3rem }

.thumbnail {
  width: 100%;
  height: 6rem;
  fill: light-dark(#9aa7a8, #8f8aa5);
  background: linear-gradient(var(--sky), var(--horizon));
  border-bottom: 5px solid light-dark(#728f4e, #39523c);
}
.thumbnail.built { fill: #c99a52 }
