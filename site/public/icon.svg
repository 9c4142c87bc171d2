<svg xmlns="http://www.w3.org/2000/svg" viewBox="0 0 32 32"><rect width="32" height="32" rx="7" fill="#26211b"/><rect x="7" y="9" width="18" height="5" rx="1.5" fill="#e9b949"/><rect x="7" y="18" width="12" height="5" rx="1.5" fill="#f7f2e8"/></svg>
