<svg xmlns="http://www.w3.org/2000/svg" viewBox="0 0 32 32"><path d="M27 16A11 11 0 1 1 20 5.8" fill="none" stroke="#c2570c" stroke-width="4" stroke-linecap="round"/><path d="M28 10 17 12 22 1Z" fill="#c2570c"/></svg>
