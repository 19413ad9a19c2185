.departments { display: grid; grid-template-columns: repeat(auto-fill, minmax(min(22rem, 100%), 1fr)); gap: 1rem; outline: none; }
article > header { display: flex; align-items: center; margin-bottom: 0.25rem; }
article > header h2 { flex: 1; min-width: 0; margin: 0; overflow-wrap: anywhere; }
