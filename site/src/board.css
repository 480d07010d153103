.board { flex: 1 0 auto; display: grid; overflow-x: auto }

/* The picture takes the room that's left, and doesn't ask for more by its own proportions. */
svg {
  contain: size;
  width: 100%;
  height: 100%;
  -webkit-user-select: none;
  user-select: none;
  -webkit-tap-highlight-color: transparent;
}
