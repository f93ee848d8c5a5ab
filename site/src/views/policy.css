.policy { display: flex; flex-wrap: wrap; align-items: center; gap: 0.5rem 1.5rem; margin-left: auto }
label { display: flex; align-items: center; gap: 0.5rem; font-size: 0.9rem; font-weight: 400; white-space: nowrap }
select { width: auto }
.policy :global(.input) { width: 7rem; padding-inline-end: 0.55rem }
.policy :global(.input input) { min-width: 0; width: 100% }
