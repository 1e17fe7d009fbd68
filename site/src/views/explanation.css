.explanation { display: grid; grid-template-columns: repeat(auto-fit, minmax(max(260px, 30%), 1fr)); gap: 16px 32px; }
p, li { margin: 6px 0 0; }
ul { margin: 0; padding-inline-start: 1.1em; }
