<style>
body { max-width: 42em; margin: 0 auto; padding: 0 1em; font: 18px/1.5 Georgia, serif; }
section { padding: 2em 0; border-bottom: 3px double #bbb; }
.prose, footer { white-space: pre-wrap; }
aside { margin-top: 1.5em; font-size: 0.85em; }
aside:not(:empty) { border-top: 1px solid #bbb; }
aside p { margin: 0.5em 0; }
footer { color: #666; text-align: center; }
sup { line-height: 0; }
a { text-decoration: none; }
mark, .doubtful { padding: 0 0.2em; background: #ffe9a8; }
mark { font: 0.85em sans-serif; }
:target { outline: 2px solid #69c; }
</style>
