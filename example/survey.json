{
  "header_rows": 2,
  "respondent": ["Respondent ID"],
  "questions": [
    {
      "id": "plan",
      "header": ["Which plan are you on?"],
      "kind": "single",
      "choices": {"free": "Free", "team": "Team, billed yearly"}
    },
    {
      "id": "teams",
      "header": ["Which teams use it?"],
      "kind": "multiple",
      "choices": {
        "sales": "Sales",
        "marketing": "Marketing",
        "growth": "Sales, Marketing",
        "legal": "Legal, risk, and compliance"
      },
      "write_in": true,
      "shown_if": {"chose": {"question": "plan", "any_of": ["team"]}}
    },
    {
      "id": "crm",
      "header": ["Sales tools", "Do you sync a CRM?"],
      "kind": "single",
      "choices": {"yes": "Yes", "no": "No"},
      "shown_if": {"chose": {"question": "teams", "any_of": ["sales"]}}
    },
    {
      "id": "crm_comments",
      "header": ["Sales tools", "Comments"],
      "kind": "text",
      "shown_if": {"answered": "crm"}
    }
  ]
}
