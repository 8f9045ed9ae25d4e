<svg xmlns="http://www.w3.org/2000/svg" viewBox="0 0 32 32"><ellipse cx="16" cy="12" rx="7.5" ry="10" fill="#8fa53f" transform="rotate(25 16 12)"/><path d="M2 22q14 13 28 0" fill="none" stroke="#a8500f" stroke-width="3" stroke-linecap="round"/></svg>
