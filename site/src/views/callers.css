.calling { display: flex; gap: 0.7rem; align-items: center; justify-content: space-between; margin-bottom: 0.8rem }
.calling > p { min-width: 0; margin: 0; color: var(--mist) }
.calling > p strong { font: 1.4rem var(--serif); color: var(--lamp) }
.open-book { flex: none; border: 1px solid var(--edge); color: var(--paper); background: none }

strong, .name span, label, .refusal { white-space: pre-wrap; overflow-wrap: anywhere }

h2 { font: 1.7rem var(--serif) }
hgroup p { color: var(--mist) }
ul { display: grid; gap: 0.4rem; margin: 0; padding: 0; list-style: none }
li { margin: 0 }

.entry { display: grid; grid-template-columns: minmax(0, 1fr) auto auto; gap: 0.3rem; align-items: center }

.name {
  justify-content: space-between;
  height: auto;
  min-height: 2.6rem;
  padding-block: 0.3rem;
  border: 1px solid var(--edge);
  font: 1.15rem var(--serif);
  text-align: start;
  color: var(--paper);
  background: none;
}

.name:hover { border-color: var(--lamp) }
.name[aria-pressed="true"] { color: var(--ink); background: var(--paper) }

form { display: block }
.naming { display: flex; flex-wrap: wrap; gap: 0.4rem; align-items: end }
label { flex: 1 1 9rem; min-width: 0 }
input { caret-animation: manual; background: var(--night) }
.refusal { margin: 0.4rem 0 0; color: #f5a79a }
