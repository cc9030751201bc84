// The reasons for holding a notice back.

pub type Problem =
  | query(word: Text, need: Need)          // The translator has to supply something.
  | bad_data(message: Text)                // The council has to correct its data.
  | bad_wording(line: Int, message: Text)  // That line of templates.txt has to be corrected.

pub type Need =
  | letter(mutation: Text, letter: Text)
  | abbreviation
  | trigger
  | after_name
  | after_label
  | sense(listed: List<Text>)
  | unlisted_sense(sense: Text)
  | pair(before: Text)
  | reading(before: Text)
  | second_article
  | counterpart
  | count
  | gender
  | part_of_speech
  | mutated_adjective
  | joined_adjective
  | form(name: Text, file: Text)
  | translation(file: Text)
  | choice(listed: List<Text>)
  | plural_of(noun: Text)
  | protected_name(name: Text)
  | figures(english: Text)

// Says what the translator should do about a word.
pub fn Need.advice(self) -> Text {
  match self {
    :letter(mutation, letter) => "give the {mutation} mutation of \"{letter}\" in mutations.csv"
    :abbreviation => "looks like an abbreviation: list it in protected.csv or exceptions.csv"
    :trigger => "say in triggers.csv which mutation it causes"
    :unlisted_sense(sense) => "give it a row with the sense \"{sense}\" in triggers.csv"
    :after_name =>
      "ends a protected name: in templates.txt, give the field after it a mutation or :none"
    :after_label =>
      "looks like a label: in templates.txt, give the field after it a mutation or :none"
    :pair(before) => "say in exceptions.csv how it's written with \"{before}\" before it"
    :reading(before) => "say in numbers.csv how it's read aloud, for the \"{before}\" before it"
    :second_article => "begins a name that templates.txt has already put the article before"
    :part_of_speech =>
      "add it to adjectives.csv, or if it isn't one, mark it [plain] in templates.txt"
    :mutated_adjective =>
      "is a mutated adjective in templates.txt: write it unmutated, or mark it [plain]"
    :joined_adjective => "is joined to another adjective in templates.txt, so it can't agree: reword that, or mark it [plain]"
    :counterpart => "is in only one language in templates.txt: correct that, or mark it [plain]"
    :count => "is in one language more often in templates.txt: correct that, or mark it [plain]"
    :gender => "give its gender in nouns.csv"
    :form(name, file) => "give its {name} in {file}"
    :translation(file) => "give its Welsh in {file}"
    :choice(listed) => "could be {listed.join(" or ")}: put the one that's meant in the data"
    :plural_of(noun) => "is a noun, and also the plural of {noun}: reword one of them in nouns.csv"
    :protected_name(name) => "has to keep the protected name {name}, which its English has"
    :figures(english) => "has to have the same figures as \"{english}\""
    :sense(listed) => {
      tags = listed.map(sense => "[{sense}]").join(" or ")
      "say which sense is meant in templates.txt, by adding {tags}"
    }
  }
}
