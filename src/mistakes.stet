// What can be wrong with a visit's file, and how staff are told of it.
import system
import ./visit { max_nesting }

pub type Problem =
  | unknown_keyword(Text)
  | unexpected_words(Text)
  | missing_words
  | second_title
  | bad_name(Text)
  | repeated_name(Text)
  | bad_detail(Text)
  | detail_in_words(Text)
  | unknown_picture(Text)
  | unknown_step(Text)
  | stray_stand_in
  | step_commented_out
  | needs_stand_in
  | misplaced_essential
  | outside_choice(Text)
  | unended_choice
  | single_option
  | option_without_step
  | too_deep

pub data Mistake { line_number: Int, problem: Problem }

pub Mistake is Shown {
  fn text(self) -> LogLine {
    message = match @problem {
      :unknown_keyword(word) => "a line begins with title, step, instead, break, choice, or, end or skip, and not \"{word}\""
      :unexpected_words("choice") => "\"choice\" goes on a line by itself, or before \"essential\""
      :unexpected_words(keyword) => "\"{keyword}\" goes on a line by itself"
      :missing_words => "some words are missing, as in \"step cape: I put on the cape\""
      :second_title => "the visit already has a title"
      :bad_name(name) => "a name is one word of letters, digits, - and _, and not \"{name}\""
      :repeated_name(name) => "the name \"{name}\" is already taken"
      :bad_detail(detail) => "expected one \"picture NAME\", \"needs NAME...\" or \"essential\" after the comma, and not \"{detail}\""
      :detail_in_words(keyword) => "\"{keyword}\" goes before the colon"
      :unknown_picture(name) => "no picture is called \"{name}\", so pick one with \", picture NAME\" (the pictures command shows them all)"
      :unknown_step(name) => "this needs \"{name}\", but no step has that name"
      :stray_stand_in => "\"instead\" goes straight after a step, or after another \"instead\""
      :step_commented_out => "the step above this \"instead\" is commented out"
      :needs_stand_in =>
        "a stand-in, or a step that has one, can't need a stand-in, even through other steps"
      :misplaced_essential => "a step or a choice can be essential, but not a break or a stand-in"
      :outside_choice(keyword) => "\"{keyword}\" isn't inside a choice"
      :unended_choice => "this choice has no \"end\""
      :single_option => "this choice needs a second option, after an \"or\""
      :option_without_step => "the option that ends here has no step"
      :too_deep => "choices can't be nested more than {max_nesting} deep"
    }

    "line {@line_number}: {system.unquoted_line(message)}"
  }
}
