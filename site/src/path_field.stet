// A field for a path, which offers the names that could come next.
import widgets/combobox
import ./completion
import ./workspace

pub view PathField(label: Str, text: Str, placeholder: Str, on.change: Text) {
  live options = completion.complete(workspace.tree, text)

  <div class="path-field">
    <span aria-hidden="true">{label}</span>
    <combobox.Combobox
      aria-label={label}
      placeholder={placeholder}
      spellcheck="false"
      autocapitalize="off"
      text={text}
      options={@options}
      on.input={on.change(value)}
      on.pick={on.change(value)}
    >
      view row(path) { <code>{path}</code> }
    </combobox.Combobox>
  </div>
}
