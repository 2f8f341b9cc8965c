.editor {
  width: min(40rem, 100vw - 1.5rem);
  max-width: none;
  --code-min-height: min(18rem, 35dvh);
  --code-max-height: min(18rem, 35dvh);
}

form { display: grid; grid-template-columns: minmax(0, 1fr); gap: 0.75rem }
p { margin: 0 }
#verdict { min-height: 2.75rem }
