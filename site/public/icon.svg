<svg xmlns="http://www.w3.org/2000/svg" viewBox="0 0 32 32"><rect width="32" height="32" rx="6" fill="#7fbfcc"/><path d="M8 11h6l4 10h6" fill="none" stroke="#fbf4e2" stroke-width="4"/><path d="M2 6h10v10H2Z" fill="#c4503a"/><path d="m31 21-3 5.2h-6L19 21l3-5.2h6Z" fill="#1f8f93"/></svg>
