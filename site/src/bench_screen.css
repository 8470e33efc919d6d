h2, p { margin: 0 }

.loan-card { --drawing-size: 4rem }
.loan-card header { --gap: 1rem; margin: 0 }
.loan-card header > div { flex: 1 1 12rem; margin-inline-start: .4rem }
.loan-card header > :global(button) { flex: none }
.loan-card h2 a { color: inherit; text-decoration: none }

.steps { display: grid; grid-template-columns: repeat(auto-fit, minmax(13rem, 1fr)); gap: 1.5rem; margin: 0; padding: 0; list-style: none }
.steps li { margin: 0; counter-increment: step }
.steps li::before { content: counter(step); color: var(--primary-text); font: 2.4rem/1.1 var(--font-heading) }
.steps h2 { font-size: 1.15rem }
