.ending { padding-top: 0.5rem; text-align: center }
div.ending h2 { margin: 0.3rem 0 0.7rem; color: var(--west-text); font-size: 2rem }
ul { margin: 0 0 0.8rem; padding: 0.6rem 0; border-block: 3px double var(--rule); list-style: none }
li { margin: 0 }
.honors { font-weight: 700 }
